25 mL of 0.1 M phosphoric acid, titrated with 0.1 M sodium hydroxide

pH   (# is steep)
12 |                                             ....................
11 |                                         ....                    
10 |                                        #                        
 9 |                                                                 
 8 |                                  ......                         
 7 |                        ..........                               
 6 |                     ...                                         
 5 |                    #                                            
 4 |                                                                 
 3 |             .......                                             
 2 |.............                                                    
 1 |                                                                 
mL  0       10      20      30      40      50      60      70      80      

  mL     pH    H3PO4   H2PO4-  HPO4 2-   PO4 3-
   0   1.63    76.7%    23.3%     0.0%     0.0%
  10   2.15    50.1%    49.9%     0.0%     0.0%
  20   2.83    17.3%    82.7%     0.0%     0.0%
  30   6.60     0.0%    80.0%    20.0%     0.0%
  40   7.38     0.0%    40.0%    60.0%     0.0%
  50   9.66     0.0%     0.3%    99.5%     0.2%
  60  11.76     0.0%     0.0%    79.6%    20.4%
  70  12.08     0.0%     0.0%    65.3%    34.7%
  80  12.25     0.0%     0.0%    55.5%    44.5%

Endpoints
  25 mL, pH  4.70: steep from 24.12 to 25.89 mL, pH 3.64 to 5.77
  50 mL, pH  9.66: steep from 49.12 to 50.86 mL, pH 8.63 to 10.67
  75 mL, pH 12.18: can't be seen

Dyes
  methyl orange      doesn't change sharply
  bromocresol green  recommended, within 24.12 to 25.89 mL, pH 3.64 to 5.77
  bromothymol blue   doesn't change sharply
  phenolphthalein    doesn't change sharply
  thymolphthalein    recommended, within 49.12 to 50.86 mL, pH 8.63 to 10.67
