.swatch { display: inline-block; width: 0.6rem; height: 0.6rem; border-radius: 50%; }
