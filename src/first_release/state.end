
942290871 29479 40 2 5508
