header { align-items: center }
h2 { margin: 0; font-size: 1.2rem }

.areas { display: grid; gap: 0.5rem; margin: 0; padding: 0; list-style: none }
.areas li {
  display: grid;
  grid-template-columns: 0.6rem 1fr auto;
  gap: 0 0.8rem;
  align-items: baseline;
  margin: 0;
  padding: 0.6rem 0.9rem 0.6rem 0.6rem;
  border: 1px solid var(--border);
  border-radius: var(--radius);
  background: var(--card);
}
.areas h3 { margin: 0; font: 700 1.05rem var(--font-sans) }
.areas strong { font-size: 1.15rem; text-align: end }
.areas small { color: var(--muted-foreground); text-align: end }
.stripe { grid-row: span 2; align-self: stretch; border-radius: 0.3rem }
.named { color: var(--primary-text); font-weight: 600 }
.faded { opacity: 0.4 }

.mine { z-index: 1; display: grid; place-items: center }
.mine::after { content: ""; width: 22%; aspect-ratio: 1; border-radius: 50%; background: #0b6580; box-shadow: 0 0 0 2px #fff }
