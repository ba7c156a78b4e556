.guide { width: min(94vw, 48rem); max-width: none; font-size: 0.9rem }
header { display: flex; align-items: center; justify-content: space-between; margin: 0 }
h2 { margin: 0; font-size: 1.5rem }
h3 { margin: 1rem 0 0.25rem; font-size: 1.15rem }
p { margin: 0 0 0.4rem }
.pages { display: grid; grid-template-columns: repeat(auto-fit, minmax(16rem, 1fr)); gap: 0 2rem; margin: 0 }
