/* The box keeps clear of the window's edge when the focus brings it into view. */
input { scroll-margin-top: 1rem }
