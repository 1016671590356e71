
520810097 21745 43 2 5559
