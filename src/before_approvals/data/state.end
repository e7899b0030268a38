
564529592 18492 30 2 5656
