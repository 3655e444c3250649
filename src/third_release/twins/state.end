
2614215676 19040 21 3 8007
