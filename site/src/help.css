.help { width: 38rem }
.help h2 { font-size: 1.5rem; outline: none; box-shadow: none }
.help p { color: inherit; font-size: 0.925rem }
.shapes { display: grid; grid-template-columns: repeat(auto-fit, minmax(7.5rem, 1fr)); gap: 0.5rem; padding: 0; list-style: none }
.shapes li { margin: 0; font: italic 0.9rem var(--font-heading); text-align: center }
.shapes span { display: flex; justify-content: center; margin-bottom: 0.2rem }
