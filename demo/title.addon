# Changes the words on the title screen.
addon bob/title 1

piece words
  "SUPER CAVE CRAWLER DELUXE" 00

edit 0x0200
  bank(words) offset(words)
