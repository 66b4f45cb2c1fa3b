The best design found meets every target.
Neighborhoods covered: 1 of 1
Loss at the horizon: 0.70 dB, within the limit of 1 dB

DIVIDERS
Divider  Kind   Fed by       Outputs' shares
D1       80/20  transmitter  80:20

CABLES, from the top panel down
Panel  Fed by       Length m  Steps  Power %  Phase °  Cable
    1  D1 output 2      3.70     74     18.8      0.0  keep
    2  D1 output 1      3.25     65     75.9    -10.6  cut

MARGINS, in dB above the target
Neighborhood      Down °  Target dBu  Unfilled  566 MHz  569 MHz  572 MHz  Covered
Old Town      6.00..9.93          98      <-40    +4.41    +4.30    +4.19  yes

STRETCHES, at their weakest
Neighborhood  Distance m  Height m  Short %
Old Town            1665        10        0

LOSS AT THE HORIZON, 0.41° down, in dB
566 MHz  569 MHz  572 MHz
   0.70     0.70     0.70

VERTICAL PATTERN, in dB from a perfect feed's peak
Down °  Unfilled  566 MHz  569 MHz  572 MHz
 -3.00      -3.2     -3.6     -3.5     -3.4  ##################
 -2.00      -1.6     -2.2     -2.1     -2.1  ###################
 -1.00      -0.6     -1.3     -1.2     -1.2  ###################
  0.00      -0.0     -0.7     -0.7     -0.7  ###################  < horizon
  1.00      -0.2     -0.9     -0.9     -0.9  ###################
  2.00      -0.9     -1.4     -1.5     -1.5  ###################
  3.00      -2.0     -2.4     -2.5     -2.6  ###################
  4.00      -3.7     -3.8     -3.9     -4.0  ##################
  5.00      -6.2     -5.7     -5.9     -6.1  #################
  6.00     -10.3     -8.1     -8.3     -8.6  ################     < Old Town
  7.00     -18.7    -10.6    -10.8    -11.0  ##############       < Old Town
  8.00     -23.2    -11.5    -11.4    -11.3  ##############       < Old Town
  9.00     -12.3     -9.9     -9.6     -9.3  ###############      < Old Town
 10.00      -8.0     -7.7     -7.4     -7.1  ################     < Old Town
 11.00      -5.7     -6.1     -5.9     -5.7  #################
 12.00      -4.4     -5.1     -4.9     -4.7  #################
 13.00      -3.8     -4.5     -4.4     -4.3  ##################
