// A digest stands for a list that a clerk was shown, which may be too large to send back.
import codec
import json { Json }
import sha256

pub fn digest_of<T: Json>(shown: List<T>) -> Text { codec.hex(sha256.sha256(json.encode(shown))) }

// This is the SHA-256 of `[1,2]`. A page that stays open through a deploy needs it to stay the
// same.
expect digest_of<Int>([1, 2]) == "49a64717d5d4cb19952e6eac2946415cf6879adacf9908e7d872332d32c6e684"
