NORTHGATE BANK plc                         Page 1 of 3
Current Account Statement

Okafor Joinery              Account number: 20417733
12 Mill Lane                Statement date: 31 March 2026

Date     Description                         Balance
         Opening balance                    4,210.00
03 Mar   Transfer to account 99887766       3,210.00
         Balance carried forward            3,210.00
  .   ,
      ~ l
N0RTHGATE BANK plc     Acc0unt 2O4l7733     Paqe 3 of 3

         Balance brought forward            2,875.40
30 Mar   Acme Stationery                    2,791.40
         Closing balance                    2,791.40
Acme Stationery Ltd
INVOICE

Invoice No.     Date           Due Date
A-1041          02/04/2026     02/05/2026

Copy paper, 10 reams                           70.00
VAT                                            14.00
Total due                                     £84.00
Page 1 of 1
Terms and Conditions

Goods remain our property until they have been paid for in full.
Bell & Daughters, Solicitors
9 April 2026

Dear Ms Okafor,

We have now heard from the landlord's agent about the lease of
the workshop, and enclose a copy of the reply.

Yours sincerely,
Jane Bell
                        - 2 -
Corner Cafe
Two coffees   6.40
