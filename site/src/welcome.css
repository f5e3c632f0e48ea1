.welcome { display: grid; grid-template-columns: 3fr 2fr; gap: 3rem; align-items: center; max-width: 66rem; min-height: 90dvh; margin-inline: auto; padding: 2rem 1.25rem }
.stack { --gap: 1.25rem }
h1 { font-size: clamp(2.4rem, 6vw, 3.6rem); line-height: 1.05 }
h1 em { color: var(--primary-text); white-space: nowrap }
.lede { font: 1.35rem/1.4 var(--font-heading) }
.steps { display: grid; gap: .75rem; padding: 1.25rem 0 0 1.5rem; border-top: 3px double var(--border); color: var(--muted-foreground) }
.steps strong { color: var(--foreground) }
.steps li::marker { font: 700 1.15rem var(--font-heading); color: var(--primary-text) }

@media (width < 48rem) {
  .welcome { grid-template-columns: 1fr; gap: 1.5rem }
}
