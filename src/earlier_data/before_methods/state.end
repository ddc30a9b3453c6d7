
3120709467 17840 28 2 4914
