.day-bar {
  display: flex;
  flex-wrap: wrap;
  justify-content: space-between;
  gap: 0.5rem 1.5rem;
  max-width: 94.5rem;
  margin: 0 auto -0.5rem;
  padding: 0.5rem clamp(0.5rem, 2vw, 1.25rem) 0;
}
nav { display: flex; align-items: center; gap: 0.35rem; outline: none; scroll-margin-top: 10rem }
nav span { margin-inline-start: 0.4rem }
input { width: 10rem; min-height: 2rem; height: 2rem; padding-block: 0; font-weight: 600 }
