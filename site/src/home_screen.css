.houses { display: grid; grid-template-columns: repeat(auto-fill, minmax(min(18rem, 100%), 1fr)); gap: 1rem; padding: 0 }
.houses li { position: relative; margin: 0; border-top: 5px solid var(--roof) }
.houses li:hover { box-shadow: 0 4px 16px #0002 }

/* The link covers its whole card. */
.houses a { color: inherit; text-decoration: none }
.houses a::after { content: ""; position: absolute; inset: 0 }
