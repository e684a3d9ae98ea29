.welcome { display: grid; grid-template-columns: minmax(0, 1fr) }
.pitch { display: grid; grid-template: 1fr auto / minmax(0, 1fr); background: var(--blue); color: white }
.pitch > div { align-self: center; padding: 2rem 8% 0 }
.pitch h1 { font-size: clamp(2rem, 5vw, 4rem); line-height: 1.05 }
.pitch p { max-width: 30rem; margin-top: 1rem; font-size: clamp(1rem, 2vw, 1.35rem) }
.door { align-self: center; padding: 1.5rem 1rem }

@media (min-width: 56rem) {
  .welcome { --scene-height: 10rem; grid-template-columns: minmax(0, 3fr) minmax(0, 2fr); min-height: 100dvh }
}
