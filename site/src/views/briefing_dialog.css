.briefing { width: 46rem }

pre {
  max-height: 60dvh;
  margin: 0;
  overflow: auto;
  background: var(--paper);
  font: inherit;
  white-space: pre-wrap;
  overflow-wrap: anywhere;
}

@media print {
  pre { max-height: none; background: none }
  footer { display: none }
}
