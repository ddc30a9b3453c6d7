
1094695443 17173 30 2 4657
