main: frame 40 of 60, .R...B
+----------------------------------------------------------------+
|                                                                |
|                                                                |
|                  ...                                           |
|                ........                                        |
|                                              ...               |
|                                            ........            |
|                                                                |
|                                                                |
|                                         oo  oo                 |
|                                         oo  oo                 |
|                                    &&&%&&&%&&&%&&&%            |
|                                    &%&&&%&&&%&&&%&&            |
|                                                                |
|                                                                |
|                   @@@                                 .MMM     |
|                  @@@@,,                               MMMM     |
|################################################################|
|%%%%%%%%%%%%%%%%%%%%%%%%%%%%%%%%%%%%%%%%%%%%%%%%%%%%%%%%%%%%%%%%|
|%%%%%%%%%%%%%%%%%%%%%%%%%%%%%%%%%%%%%%%%%%%%%%%%%%%%%%%%%%%%%%%%|
|%%%%%%%%%%%%%%%%%%%%%%%%%%%%%%%%%%%%%%%%%%%%%%%%%%%%%%%%%%%%%%%%|
+----------------------------------------------------------------+
level 1  x 321  y 512  speed 14,0
coins 0  deaths 0  lag 22
music G4 10, effect -, noise -
state checksum 39b7a663
