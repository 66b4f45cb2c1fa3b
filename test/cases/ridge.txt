The best design found meets every target.
Neighborhoods covered: 5 of 5
Loss at the horizon: 0.53 dB, within the limit of 1.5 dB

DIVIDERS
Divider  Kind        Fed by       Outputs' shares
D1       even 4-way  transmitter  1:1:1:1
D2       even 2-way  D1 output 3  1:1
D3       70/30       D1 output 1  70:30
D4       even 2-way  D1 output 2  1:1
D5       70/30       D1 output 4  70:30

CABLES, from the top panel down
Panel  Fed by       Length m  Steps  Power %  Phase °
    1  D3 output 2      5.56    556      7.0      0.0
    2  D2 output 1      4.15    415     11.8     14.8
    3  D2 output 2      3.24    324     11.9      1.4
    4  D3 output 1      2.32    232     16.7     -4.3
    5  D5 output 1      2.36    236     16.7    -35.4
    6  D5 output 2      3.28    328      7.1    -29.7
    7  D4 output 1      4.68    468     11.8    -36.7
    8  D4 output 2      5.61    561     11.7    -38.8

MARGINS, in dB above the target
Neighborhood   Down °  Target dBu  Unfilled  566 MHz  569 MHz  572 MHz  Covered
Mill Quarter     4.01          98    -26.71    +0.63    +0.02    +0.61  yes
Old Town         7.65          98    -26.44    +2.16    +1.50    +0.64  yes
Riverside       11.31          98    -28.99    +0.24    +0.64    +1.18  yes
Tower Road      15.02          98    -27.40    +1.26    +1.87    +2.34  yes
North Heights    1.33         102     +3.97    +3.93    +4.01    +4.01  yes

LOSS AT THE HORIZON, 0.41° down, in dB
566 MHz  569 MHz  572 MHz
   0.53     0.50     0.53

VERTICAL PATTERN, in dB from a perfect feed's peak
Down °  Unfilled  566 MHz  569 MHz  572 MHz
 -2.50     -13.2    -15.5    -16.6    -16.9  ###########
 -2.00      -7.9     -9.5     -9.9    -10.2  ###############
 -1.50      -4.6     -5.9     -6.1     -6.3  #################
 -1.00      -2.4     -3.5     -3.5     -3.7  ##################
 -0.50      -1.0     -1.8     -1.9     -2.0  ###################
  0.00      -0.2     -0.9     -0.9     -0.9  ###################
  0.50      -0.1     -0.5     -0.5     -0.5  ###################  < horizon
  1.00      -0.5     -0.7     -0.7     -0.7  ###################
  1.50      -1.5     -1.4     -1.3     -1.3  ###################  < North Heights
  2.00      -3.1     -2.6     -2.5     -2.5  ##################
  2.50      -5.6     -4.5     -4.3     -4.3  ##################
  3.00      -9.5     -7.1     -6.9     -6.8  ################
  3.50     -16.1    -10.6    -10.6    -10.4  ##############
  4.00     -51.8    -15.5    -16.2    -15.7  ############         < Mill Quarter
  4.50     -18.8    -19.7    -25.1    -25.6  #######
  5.00     -14.5    -18.5    -24.0    -29.7  ########
  5.50     -13.4    -16.9    -20.0    -22.6  ##########
  6.00     -14.0    -16.6    -19.1    -21.5  ##########
  6.50     -16.3    -17.6    -19.9    -22.6  ##########
  7.00     -21.2    -19.2    -21.3    -23.9  #########
  7.50     -35.6    -20.1    -21.1    -22.3  #########            < Old Town
  8.00     -26.5    -19.1    -19.2    -19.5  ##########
  8.50     -20.4    -17.6    -17.4    -17.5  ###########
  9.00     -18.3    -16.7    -16.5    -16.6  ###########
  9.50     -18.2    -16.6    -16.5    -16.6  ############
 10.00     -19.7    -17.3    -17.3    -17.5  ###########
 10.50     -23.4    -19.0    -19.1    -19.2  ##########
 11.00     -32.4    -21.8    -21.7    -21.7  #########
 11.50     -34.0    -26.0    -25.3    -24.3  #######              < Riverside
 12.00     -25.0    -31.8    -28.7    -26.0  #####
 12.50     -21.9    -36.5    -30.3    -26.6  #####
 13.00     -21.1    -37.3    -31.4    -27.6  ####
 13.50     -21.9    -42.4    -34.3    -29.7  ###
 14.00     -24.6    -42.7    -35.9    -31.5  ##
 14.50     -30.5    -31.5    -30.1    -28.8  #####
 15.00     -51.1    -26.4    -25.7    -25.2  #######              < Tower Road
 15.50     -29.7    -23.6    -23.2    -22.9  ########
 16.00     -25.2    -22.2    -21.9    -21.8  #########
 16.50     -23.6    -21.9    -21.8    -21.9  #########
 17.00     -23.6    -22.6    -22.8    -23.1  ########
 17.50     -25.2    -24.6    -25.1    -25.8  #######
 18.00     -29.1    -28.6    -29.8    -31.4  #####
