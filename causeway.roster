# The warning signs of a tidal causeway.

role reader
  program tide-reader
  folder /srv/causeway
  holds-alone /dev/ttyUSB0
  shares-with north-writer  # The writers are its children, and may inherit the port.
  shares-with south-writer

role north-writer
  program sign-writer
  parent reader
  holds-alone /dev/sign-north

role south-writer
  program sign-writer
  parent reader
  holds-alone /dev/sign-south

role logger
  program python3
  arguments /srv/causeway/logger.py
  writes-alone /var/log/causeway.log  # Anyone may read it.
