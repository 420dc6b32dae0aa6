COPY copies one or more files.

copy:
           .-,------.
           V        |
>>-COPY------<file>-+--TO--+-DISK-+-><
                           '-TAPE-'

example: COPY a.txt, b.txt TO TAPE
example: COPY a.txt TO CLOUD
