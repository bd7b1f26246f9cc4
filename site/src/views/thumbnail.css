.thumbnail, .absent {
  flex: none;
  width: var(--thumbnail);
  aspect-ratio: 600 / 848;
  border-radius: 2px;
}

.thumbnail {
  position: relative;
  display: block;
  min-height: 0;
  padding: 0;
  box-shadow: 0 1px 3px #0005;
  scroll-margin: 70px;
  transition: translate 120ms;
}
.thumbnail:hover { translate: 0 -2px; }
.thumbnail[aria-current="true"] { box-shadow: 0 0 0 2px var(--card), 0 0 0 5px var(--primary); }
.thumbnail.duplicate > :global(svg) { opacity: 0.55; }
.highlight { fill: var(--kind); fill-opacity: 0.5; }
.highlight.kind-seal { fill-opacity: 0.25; }

.caption, .flag {
  position: absolute;
  color: #fff;
  font-size: 10px;
  font-weight: 700;
  line-height: 15px;
}
.caption {
  inset: auto auto 0 0;
  min-width: 17px;
  border-radius: 0 4px 0 2px;
  background: #3b3a35;
  text-align: center;
}
.flag { inset: 52% 0 auto; background: #9a5b00; text-align: center; white-space: nowrap; }
.flag.filed { background: #2f6b57; }

.absent {
  display: grid;
  place-content: center;
  padding: 3px;
  border: 1.5px dashed var(--alarm);
  background: color-mix(in srgb, var(--alarm) 7%, transparent);
  color: var(--alarm);
  font-size: clamp(10px, var(--thumbnail) / 8, 13px);
  font-weight: 600;
  line-height: 1.2;
  text-align: center;
}
.absent b { font: 700 1.6em var(--font-typed); white-space: nowrap; }
