section { margin-top: auto; }
.mounts { display: grid; grid-template-columns: repeat(3, 84px); justify-content: center; gap: 10px 14px; }
.goal { min-height: 2.6em; text-align: center; }

/* An empty mount shows a faint picture of the stamp that belongs in it, as in a printed album. */
.mount { position: relative; width: 84px; height: 77px; padding: 6px; border: 0; border-radius: 0; color: var(--faded); background: none; outline: 1px dashed #3a2a2080; outline-offset: -1px; }
.mount[aria-current="true"], .mount:focus-visible { outline: 1.5px solid var(--ink); }

.mount span {
  position: relative;
  display: grid;
  place-content: center;
  justify-items: center;
  gap: 3px;
  width: 100%;
  height: 100%;
  font-size: 0.6rem;
  font-weight: 700;
  letter-spacing: 0.02em;
  line-height: 1.05;
  text-align: center;
  text-transform: uppercase;
  white-space: normal;
}

.mount :global(svg) { width: 28px; height: 28px; stroke-width: 1.3; }
.mount.collected { outline-color: transparent; color: #fffcf2; filter: drop-shadow(0 1px 1.5px #3a2a20b0); animation: stick 0.7s ease-out; }
.collected span { background: var(--issue); box-shadow: inset 0 0 0 2px var(--issue), inset 0 0 0 3px #fffcf2a0; }

/* A grid of holes makes the perforations, and the printed panel covers all but those at the edge. */
.collected::before {
  content: "";
  position: absolute;
  inset: 0;
  background:
    linear-gradient(#fffcf2, #fffcf2) center / calc(100% - 7px) calc(100% - 7px) no-repeat,
    radial-gradient(circle, transparent 2px, #fffcf2 2.5px) -3.5px -3.5px / 7px 7px;
}

.issue-0 { --issue: #2450a8; }
.issue-1 { --issue: #3e3a44; }
.issue-2 { --issue: #a3660c; }
.issue-3 { --issue: #1f7044; }
.issue-4 { --issue: #c22f3c; }
.issue-5 { --issue: #74389c; }

@media (prefers-reduced-motion: no-preference) {
  @keyframes stick { from { scale: 2; rotate: -14deg; opacity: 0; } }
}

/* A low window has room for only one row. */
@media (height < 800px) and (width >= 56rem) {
  .mounts { grid-template-columns: repeat(6, 42px); gap: 7px; }
  .mount { width: 42px; height: 49px; padding: 4px; }
  .mount span { gap: 0; font-size: 0; }
  .mount :global(svg) { width: 22px; height: 22px; }
}
