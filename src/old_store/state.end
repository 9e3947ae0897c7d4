
211817680 8694 10 2 5018
