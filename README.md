# Process Roll Call

Checks the processes that are running on a Linux machine against a written roster.
