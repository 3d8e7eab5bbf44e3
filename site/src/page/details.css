.details { display: grid; align-content: space-between; gap: 0.7rem; font-variant-numeric: tabular-nums; }
.pair { display: grid; grid-template-columns: repeat(auto-fit, minmax(13rem, 1fr)); gap: 0.7rem 1rem; }
p, ul, li { margin: 0; padding: 0; list-style: none; line-height: 1.3; }
p b { white-space: nowrap; }
.even { color: var(--faint); }
.longest-wait b { color: #ffc233; }

.neighborhoods ul { display: grid; grid-template-columns: repeat(auto-fill, minmax(6.8rem, 1fr)); gap: 0.25rem; }
.neighborhoods li { position: relative; display: grid; padding: 0.15rem 0.45rem 0.25rem; overflow: hidden; border-radius: 0.35rem; background: var(--night); font-size: 0.8rem; line-height: 1.2; }
.neighborhoods span, .neighborhoods b { position: relative; color: white; white-space: nowrap; }
.tint { position: absolute; inset: 0; border-bottom: 3px solid; background: color-mix(in srgb, currentColor 45%, transparent); }

.shares { display: flex; height: 0.5rem; margin-bottom: 0.2rem; overflow: hidden; border-radius: 0.25rem; }
.shares span { background: currentColor; }
.people ul { display: flex; flex-wrap: wrap; justify-content: space-between; gap: 0 0.6rem; font-weight: 700; }
.worst-off { display: flex; align-items: center; justify-content: space-between; gap: 0.8rem; margin-top: 0.35rem; }
.worst-off button { flex: none; }
