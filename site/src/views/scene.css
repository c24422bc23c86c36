.scene {
  --zenith: #1c5fa8; --horizon: #a9d6f2; --dim: 1;
  position: relative; overflow: hidden; height: 10.5rem; margin-bottom: 1rem; border-radius: 14px;
  background: linear-gradient(var(--zenith) 35%, var(--horizon)); color: #fff;
}
.patchy { --zenith: #35679c; --horizon: #bfd5e4 }
.twilight { --zenith: #35457e; --horizon: #f5ab72; --dim: .88 }
.overcast { --zenith: #566475; --horizon: #bcc3c9; --dim: .88 }
.storm { --zenith: #363f4d; --horizon: #87919c; --dim: .75 }
.night { --zenith: #0e1533; --horizon: #33406e; --dim: .45 }

hgroup { position: absolute; top: 1.1rem; left: 1.4rem; max-width: min(27rem, 100% - 2.8rem); text-shadow: 0 1px 6px #0005 }
hgroup h2 { margin: 0; font-family: var(--font-heading); font-size: 2.2rem; line-height: 1.1; color: inherit }
hgroup p { margin: .25rem 0 0; line-height: 1.3; color: inherit }

svg { position: absolute; bottom: 0; width: 100%; height: 100% }
svg > :not(.window) { filter: brightness(var(--dim)) }
.far { fill: #8ea5c4 }
.snow { fill: #fbfcff }
.shade { fill: #27406b; opacity: .2 }
.middle { fill: #55809a }
.near { fill: #4d7a4f }
.pine { fill: #2a5440 }
.wall { fill: #f3ead8 }
.footing { fill: #8a7f72 }
.roof { fill: #b4441f }
.door { fill: #1f6aa8 }
.panel-glass { fill: #1b2f5c; stroke: #b9d0ee; stroke-width: 1 }
.window { fill: #3b4a60; stroke: #1f6aa8; stroke-width: 2 }
.night .window { fill: #ffd675; stroke: #54401c; filter: drop-shadow(0 0 6px #ffc23d) }
.string { fill: none; stroke: #4a3b2e; stroke-width: 1.5 }

.sun {
  position: absolute; width: 2.6rem; height: 2.6rem; border-radius: 50%; translate: -50% -50%;
  background: #ffe08a; box-shadow: 0 0 2rem .9rem #ffd36699;
  transition: left .2s linear, top .2s linear, opacity .6s;
}
.overcast .sun { opacity: .3 }
.storm .sun, .night .sun { opacity: 0 }

.cloud { fill: #fff; opacity: 0; translate: 3rem; transition: opacity .6s, translate .9s ease-out, fill .6s }
.patchy .cloud:not(.extra), .overcast .cloud, .storm .cloud { opacity: .92; translate: 0 }
.overcast .cloud { fill: #dfe3e8 }
.storm .cloud { fill: #9aa3b0 }

.stars, .rain { position: absolute; inset: 0; display: none }
.night:is(.clear, .patchy) .stars {
  display: block;
  background:
    radial-gradient(circle, #fff 1px, transparent 1.5px) 0 0 / 137px 71px,
    radial-gradient(circle, #fff9 1px, transparent 1.5px) 40px 23px / 89px 103px;
  mask: linear-gradient(to right, transparent 30%, #000 45%);
}
.storm .rain {
  display: block; opacity: .35;
  background: repeating-linear-gradient(105deg, transparent 0 17px, #fff 17px 18px);
  mask: repeating-linear-gradient(170deg, #000 0 12px, transparent 12px 30px);
}

@media (max-width: 50rem) {
  .scene { height: 11.5rem }
  svg { height: 6.2rem }
  hgroup { top: .75rem; left: 1rem }
  hgroup h2 { font-size: 1.7rem }
  hgroup p { font-size: .875rem }
  .sun { width: 1.7rem; height: 1.7rem; margin-top: 3.4rem }
}

@media (prefers-reduced-motion: reduce) {
  .sun, .cloud { transition: none }
}
