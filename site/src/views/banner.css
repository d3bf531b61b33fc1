.banner {
  background: radial-gradient(50rem 16rem at 78% 110%, #2a6b55, transparent), var(--banner);
  color: #f6f3ea;
  padding-block: 0.75rem 1.25rem;
}

.title { display: flex; align-items: center; gap: 0.5rem; font-weight: 600; color: #f3d58b }

.verdict {
  display: flex;
  flex-wrap: wrap;
  align-items: end;
  justify-content: space-between;
  gap: 1rem 2rem;
  margin-top: 1rem;
}

hgroup p { color: #b9d3c9; overflow-wrap: anywhere }
h1 { font-size: clamp(1.4rem, 2.5vw, 2rem); font-weight: 500 }

.lamps {
  display: flex;
  flex-wrap: wrap;
  gap: 0.5rem 0.35rem;
  max-height: 9rem;
  overflow-y: auto;
  margin: 0;
  padding: 0.3rem 0 0;
  list-style: none;
}

.lamps li { display: grid; justify-items: center; gap: 0.3rem; min-width: 3.1rem; margin: 0; font-size: 0.72rem; color: #c4dad1 }
.lamps span { max-width: 7rem; overflow: hidden; text-overflow: ellipsis; white-space: nowrap }

.lamps :global(svg) {
  box-sizing: border-box;
  width: 1.9rem;
  height: 1.9rem;
  padding: 0.4rem;
  border: 1.5px dashed #8fb3a6;
  border-radius: 50%;
  transition: background 0.4s, box-shadow 0.4s;
}

.lamps .lit { color: #fff }
.lamps .lit :global(svg) { border-color: transparent; background: #f3d58b; color: var(--banner); stroke-width: 3; box-shadow: 0 0 0 4px #f3d58b2e }

.many { max-width: 46rem; gap: 0.25rem }
.many li { position: relative; min-width: 0 }
.lamps.many li :global(svg) { width: 1.1rem; height: 1.1rem; padding: 0.15rem; box-shadow: none }

@media print { .banner { display: none } }
