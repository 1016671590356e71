
2742520951 9840 8 3 8132
