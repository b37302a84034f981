.additions { max-height: 10rem; margin: 0; overflow-y: auto; }
