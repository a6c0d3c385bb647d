.toolbar { display: flex; flex-wrap: wrap-reverse; align-items: center; gap: 0.25rem 1.5rem; margin-block: -0.25rem -0.6rem }
.buttons { display: flex; flex-wrap: wrap; align-items: center; gap: 0.25rem }

/* Its height is fixed, so that the board doesn't jump under the pointer as the words change. */
.news { flex: 1 1 32rem; height: 2.5rem; margin: 0; align-content: center; overflow: auto; font-size: 0.875rem; line-height: 1.25rem }

@media (width < 40rem) {
  .news { height: 3.75rem; font-size: 0.8rem }
}
