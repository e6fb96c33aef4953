.speech > :global(*) { position: relative; cursor: pointer }

/* It's perched on the corner so that the panel hides no more of the stairs. A finger has the whole panel to tap. */
.speech .close { position: absolute; inset: -0.9rem -0.4rem auto auto; width: 1.5rem; height: 1.5rem; min-height: 0; padding: 0; border: 0; border-radius: 50% }
