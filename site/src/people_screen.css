/* The look gives a row a narrower gap if it has a menu, and one's own row has none. */
.list > li { column-gap: 0.75rem }
