8 works, agreed value CHF 49'189'000.50

Scenario        Damaged  Written off          Loss        Owners       Insurer    Reinsurers
burst pipe            4            0    283'821.00    136'957.60    146'863.40          0.00
river flood           6            1  3'682'698.80    445'200.80  1'000'000.00  2'237'498.00
storeroom fire        8            4  8'081'286.36  2'083'908.21  1'099'737.82  4'897'640.33

== burst pipe: 18 cm of water ==
Restoration  119'355.00
Lost value   164'466.00
Write-offs         0.00
Loss         283'821.00
Claims       146'863.40

Largest claims   Verdict        Loss       Claim       Owner     Insurer  Reinsurers
Walking Figure   restore  244'320.00  137'104.00  107'216.00  137'104.00        0.00
Twelve Etchings  restore   11'466.00    5'819.40    5'646.60    5'819.40        0.00
Madonna of Chur  restore   23'940.00    3'940.00   20'000.00    3'940.00        0.00

Reinsurer      Attachment          Limit  Share  Pays
Aare Re      1'000'000.00   4'000'000.00    60%  0.00
Rhone Re     1'000'000.00   4'000'000.00    40%  0.00
Gotthard Re  5'000'000.00  20'000'000.00    90%  0.00

== river flood: 140 cm of water ==
Restoration    521'046.80
Lost value   2'781'652.00
Write-offs     380'000.00
Loss         3'682'698.80
Claims       3'237'498.00

Largest claims   Verdict            Loss         Claim       Owner     Insurer  Reinsurers
Alpine Pasture   restore    1'448'720.00  1'281'348.00  167'372.00  395'783.41  885'564.59
Walking Figure   restore    1'402'000.00  1'236'900.00  165'100.00  382'054.29  854'845.71
Twelve Etchings  write off    380'000.00    337'500.00   42'500.00  104'247.17  233'252.83

Reinsurer      Attachment          Limit  Share          Pays
Aare Re      1'000'000.00   4'000'000.00    60%  1'342'498.80
Rhone Re     1'000'000.00   4'000'000.00    40%    894'999.20
Gotthard Re  5'000'000.00  20'000'000.00    90%          0.00

== storeroom fire: 12 cm of water, 85% smoke, 320 °C ==
Restoration    364'897.16
Lost value   1'391'389.20
Write-offs   6'325'000.00
Loss         8'081'286.36
Claims       5'997'378.15

Largest claims  Verdict            Loss         Claim         Owner     Insurer    Reinsurers
Alpine Pasture  write off  4'200'000.00  3'000'000.00  1'200'000.00  550'109.29  2'449'890.71
Basel Tapestry  write off  1'650'000.00  1'000'000.00    650'000.00  183'369.76    816'630.24
Lake at Dawn    restore    1'004'405.00    954'405.00     50'000.00  175'009.03    779'395.97

Reinsurer      Attachment          Limit  Share          Pays
Aare Re      1'000'000.00   4'000'000.00    60%  2'400'000.00
Rhone Re     1'000'000.00   4'000'000.00    40%  1'600'000.00
Gotthard Re  5'000'000.00  20'000'000.00    90%    897'640.33
