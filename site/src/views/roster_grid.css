p { margin: 0 0 0.5rem; font-size: 0.8rem }
.duties { max-height: 80vh; margin-inline-start: 0; padding-inline-start: 0 }
.link, .duty, .hours { white-space: nowrap }
.duty { display: inline-block; padding: 0.1rem 0.4rem; border-radius: 0.3rem; background: color-mix(in srgb, var(--tint) 16%, transparent) }
.duty small { display: block }
.under { font-size: 0.8rem; font-weight: 600 }
.under span { white-space: nowrap }
.duties .under { display: block }
.standby { background: none; outline: 1px dashed var(--tint); outline-offset: -1px }
.shifts { display: flex; flex-wrap: wrap; gap: 0.3rem; margin-top: 0.3rem; font-size: 0.85rem }

/* A date's heading has a line for each calendar. */
.duties :global(th span) { display: block; padding-block: 0.3rem; white-space: pre }

@media print {
  .duties { max-height: none }
}
