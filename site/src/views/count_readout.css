.readout {
  position: absolute;
  top: 0.75rem;
  right: 0.75rem;
  margin: 0;
  padding: 0.35rem 0.9rem;
  border-radius: 1rem;
  background: #10162ab0;
  font-variant-numeric: tabular-nums;
  pointer-events: none;
}

/* These words take two short lines, to stay clear of the paper and of Redo. */
.readout.squeezed { width: 9.25rem; padding: 0.2rem 0.7rem; font-size: 0.85rem; line-height: 1.08; text-align: center; text-wrap: balance }
