The best design found meets every target.
Neighborhoods covered: 2 of 2
Loss at the horizon: 0.34 dB, within the limit of 1 dB

DIVIDERS
Divider  Kind   Fed by       Outputs' shares
D1       70/30  transmitter  70:30

CABLES, from the top panel down
Panel  Fed by       Length m  Steps  Power %  Phase °
    1  D1 output 2      3.45     69     29.0      0.0
    2  D1 output 1      2.20     44     68.2     -9.5

MARGINS, in dB above the target
Neighborhood  Down °  Target dBu  Unfilled  202 MHz  205.5 MHz  209 MHz  Covered
High Farms     -3.14         100     +9.49    +9.05      +9.17    +9.27  yes
Tower Road     15.02          98    +14.79   +15.44     +14.92   +14.32  yes

LOSS AT THE HORIZON, 1.20° down, in dB
202 MHz  205.5 MHz  209 MHz
   0.34       0.32     0.33

VERTICAL PATTERN, in dB from a perfect feed's peak
Down °  Unfilled  202 MHz  205.5 MHz  209 MHz
 -6.00      -4.4     -4.9       -4.7     -4.5  #################
 -5.00      -3.6     -4.1       -3.9     -3.8  ##################
 -4.00      -2.9     -3.4       -3.3     -3.1  ##################
 -3.00      -2.3     -2.8       -2.6     -2.5  ##################    < High Farms
 -2.00      -1.7     -2.2       -2.1     -2.0  ###################
 -1.00      -1.2     -1.6       -1.6     -1.5  ###################
  0.00      -0.8     -1.1       -1.1     -1.1  ###################
  1.00      -0.4     -0.7       -0.7     -0.7  ###################   < horizon
  2.00      -0.0     -0.3       -0.3     -0.3  ####################
  3.00      -0.3     -0.5       -0.6     -0.6  ###################
  4.00      -0.6     -0.8       -0.9     -0.9  ###################
  5.00      -0.9     -1.1       -1.2     -1.3  ###################
  6.00      -1.3     -1.4       -1.6     -1.7  ###################
  7.00      -1.7     -1.8       -2.0     -2.1  ###################
  8.00      -2.2     -2.2       -2.4     -2.6  ###################
  9.00      -2.7     -2.6       -2.9     -3.1  ##################
 10.00      -3.2     -3.1       -3.4     -3.7  ##################
 11.00      -3.8     -3.7       -4.0     -4.3  ##################
 12.00      -4.4     -4.2       -4.6     -5.0  #################
 13.00      -5.1     -4.8       -5.2     -5.7  #################
 14.00      -5.9     -5.5       -6.0     -6.5  #################
 15.00      -6.7     -6.2       -6.7     -7.3  ################      < Tower Road
 16.00      -7.6     -7.0       -7.6     -8.2  ################
 17.00      -8.6     -7.8       -8.5     -9.2  ################
 18.00      -9.7     -8.7       -9.4    -10.3  ###############
