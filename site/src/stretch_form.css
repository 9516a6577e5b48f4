.ends { display: grid; grid-template-columns: repeat(auto-fit, minmax(10rem, 1fr)); gap: 1rem }
fieldset .row { --gap: .5rem 1.25rem }
details { border-bottom: 0 }
