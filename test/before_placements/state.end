
2750392217 16641 32 2 9688
