.frame { container-type: inline-size }
.scroller { overflow-x: auto; border-radius: 0.75rem; background: var(--night); color: white; print-color-adjust: exact }
.timeline { position: relative; min-width: 56rem; margin: 1rem 1rem 0.5rem 6rem }

.more { display: none; align-items: center; justify-content: end; gap: 0.35rem; max-width: none; margin: 0.4rem 0 0; font-size: 0.85rem; font-weight: 600 }

/* This is the timeline's least width, and the margin before it. */
@container (width < 62rem) {
  .more { display: flex }
}

.sky {
  height: 3rem;
  border-radius: 0.5rem;
  background: linear-gradient(
    to right,
    #161e40 calc(var(--dawn) - 3%),
    #56407a calc(var(--dawn) + 2%),
    #c07a52 calc(var(--dawn) + 5.5%),
    #3a76b4 calc(var(--dawn) + 11%),
    #2f74bd var(--noon),
    #3a76b4 calc(var(--dusk) - 7%),
    #b05a3c var(--dusk),
    #46336c calc(var(--dusk) + 3%),
    #161e40 calc(var(--dusk) + 7%)
  );
}

.prayer { position: absolute; inset-block: 3rem 1.8rem; border-left: 1px solid #ffffff50 }
.prayer span { position: absolute; top: -2.55rem; translate: -50%; font-size: 0.78rem; line-height: 1.35; text-align: center }
.prayer b, .name small { display: block }

.lane { position: relative; height: 3.9rem; border-bottom: 1px solid var(--night-line); color: var(--tint) }
.name { position: absolute; bottom: 0.2rem; left: -5rem; font-weight: 600; line-height: 1.2 }
.name small { font-weight: 400; color: var(--night-text) }

.shift { position: absolute; bottom: 0; border-radius: 3px 3px 0 0; background: color-mix(in srgb, var(--tint) 80%, transparent) }
.shift span { position: absolute; inset: auto 0 100%; font-size: 0.78rem; font-weight: 600; text-align: center }

.hours { position: relative; height: 1.8rem; font-size: 0.72rem; color: var(--night-text) }
.hours span { position: absolute; top: 0.35rem; translate: -50% }
