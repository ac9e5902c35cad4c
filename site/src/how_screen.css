hgroup p { max-width: 46rem }
input[type=range] { width: 14rem }

.berth {
  display: flex;
  flex-wrap: wrap;
  place-content: center;
  gap: 0;
  min-width: 0;
  min-height: 0;
  height: auto;
  padding: 0;
  border-radius: 0;
  color: var(--primary-text);
}
.berth:hover { background: var(--sea-line) }
.berth :global(svg) { width: 44%; height: 44% }
.berth :global(svg:only-child) { width: 60%; height: 60% }
