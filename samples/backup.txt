BACKUP copies files to a disk or a tape.

backup:
                           ╭───,─◄──╮
►►──BACKUP──┬───────────┬──┴─<file>─┴──TO──┤ target ├──►◄
            ╰─--dry-run─╯

example: BACKUP a.txt, b.txt TO TAPE
example: BACKUP --dry-run a.txt TO DISK spare

target:
►►──┬─DISK──<name>─┬──►◄
    ╰─TAPE─────────╯
