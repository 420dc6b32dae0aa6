SELECT reads rows from a table. The last example has a mistake in it.

select:
            .-ALL------.    .-,--------.
            |          |    V          |
>>-SELECT---+----------+--+---<column>-+-+--FROM--<table>-->
            '-DISTINCT-'  '-*------------'

>--+----------------------+--><
   '-WHERE--| condition |-'

condition:
   .-AND-----------------------.
   +-OR------------------------+
   V                           |
|----+-<column>--=--<value>--+-+--|
     '-(--| condition |--)---'

example of select: SELECT DISTINCT name, age FROM people
example of select: SELECT * FROM pets WHERE kind = cat AND (age = 1 OR age = 2)
example of select: SELECT name, FROM people
