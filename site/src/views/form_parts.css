/* A long form's buttons stay in sight, and whatever is scrolled to stops clear of them. */
.long { padding-bottom: 0; scroll-padding-block: 1rem 6rem }
.long form { background: inherit }
.long footer { position: sticky; bottom: 0; margin-inline: -0.5rem; padding: 1rem 0.5rem; background: inherit }
