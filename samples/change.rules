# A made-up change: á is only an accented a, and nj is one letter.
&a << á <<< Á
&n < nj <<< Nj <<< NJ
