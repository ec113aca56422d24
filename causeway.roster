# The warning signs of a tidal causeway.

role reader
  program tide-reader
  folder /srv/causeway
  holds /dev/ttyUSB0

role north-writer
  program sign-writer
  parent reader
  holds /dev/sign-north

role south-writer
  program sign-writer
  parent reader
  holds /dev/sign-south

role logger
  program python3
  arguments /srv/causeway/logger.py
  holds /var/log/causeway.log
