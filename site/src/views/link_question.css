li + li { margin-top: 0.5rem; }
