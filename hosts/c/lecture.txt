25 mL of 0.1 M phosphoric acid, titrated with 0.1 M sodium hydroxide

pH   (# is steep)
12 |                                             ....................
11 |                                         ....                    
10 |                                        #                        
 9 |                                                                 
 8 |                                  ......                         
 7 |                        ..........                               
 6 |                     ...                                         
 5 |                    #                                            
 4 |                                                                 
 3 |             .......                                             
 2 |.............                                                    
 1 |                                                                 
mL  0       10      20      30      40      50      60      70      80      

  mL     pH    H3PO4   H2PO4-  HPO4 2-   PO4 3-
   0   1.63    76.7%    23.3%     0.0%     0.0%
  10   2.15    50.1%    49.9%     0.0%     0.0%
  20   2.83    17.3%    82.7%     0.0%     0.0%
  30   6.60     0.0%    80.0%    20.0%     0.0%
  40   7.38     0.0%    40.0%    60.0%     0.0%
  50   9.66     0.0%     0.3%    99.5%     0.2%
  60  11.76     0.0%     0.0%    79.6%    20.4%
  70  12.08     0.0%     0.0%    65.3%    34.7%
  80  12.25     0.0%     0.0%    55.5%    44.5%

Endpoints
  25 mL, pH  4.70: steep from 24.12 to 25.89 mL, pH 3.64 to 5.77
  50 mL, pH  9.66: steep from 49.12 to 50.86 mL, pH 8.63 to 10.67
  75 mL, pH 12.18: can't be seen

Dyes
  methyl orange      doesn't change sharply
  bromocresol green  recommended, within 24.12 to 25.89 mL, pH 3.64 to 5.77
  bromothymol blue   doesn't change sharply
  phenolphthalein    doesn't change sharply
  thymolphthalein    recommended, within 49.12 to 50.86 mL, pH 8.63 to 10.67

25 mL of 0.05 M sodium carbonate, titrated with 0.1 M hydrochloric acid

pH   (# is steep)
12 |.                                                                
11 | .......                                                         
10 |        ..........                                               
 9 |                  .#                                             
 8 |                    ##                                           
 7 |                      .......                                    
 6 |                             .........                           
 5 |                                      .#                         
 4 |                                        #                        
 3 |                                         #.                      
 2 |                                           ......................
 1 |                                                                 
mL  0       5       10      15      20      25      30      35      40      

  mL     pH    H2CO3    HCO3-   CO3 2-
   0  11.50     0.0%     6.3%    93.7%
   5  10.49     0.0%    40.7%    59.3%
  10   9.72     0.0%    80.1%    19.9%
  15   6.95    20.0%    79.9%     0.0%
  20   6.17    60.0%    40.0%     0.0%
  25   3.98    99.6%     0.4%     0.0%
  30   2.04   100.0%     0.0%     0.0%
  35   1.78   100.0%     0.0%     0.0%
  40   1.64   100.0%     0.0%     0.0%

Endpoints
  12.5 mL, pH  8.34: steep from 11.60 to 13.40 mL, pH 7.45 to 9.23
  25 mL, pH  3.98: steep from 24.07 to 25.85 mL, pH 2.78 to 5.26

Dyes
  methyl orange      recommended, within 24.07 to 25.85 mL, pH 2.78 to 5.26
  bromocresol green  doesn't change sharply
  bromothymol blue   doesn't change sharply
  phenolphthalein    doesn't change sharply
  thymolphthalein    doesn't change sharply
