# This hooks the jump routine too, so it conflicts with jump.addon.
addon cat/dash 1

piece code
  e6 12 e6 12 60

edit 0x0122
  22 address(code)
