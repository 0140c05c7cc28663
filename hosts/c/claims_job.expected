Without a purchase date
Line 0, motor B: awaiting proof; maker 0.00, provider 0.00, customer 180.00
    warranty 0, motor B: the purchase date is missing
    warranty 1, motor B: the purchase date is missing
    warranty 2, motor B: the purchase date is missing
    fresh cover from repair 1, motor B: cover has ended
Line 1, open cabinet: awaiting proof; maker 0.00, provider 0.00, customer 30.00
    warranty 0, motor B: the purchase date is missing
    warranty 1, motor B: this kind of cost isn't covered
    warranty 2, motor B: the purchase date is missing
    fresh cover from repair 1, motor B: cover has ended
Line 2, fit motor: awaiting proof; maker 0.00, provider 0.00, customer 60.00
    warranty 0, motor B: the purchase date is missing
    warranty 1, motor B: this kind of cost isn't covered
    warranty 2, motor B: the purchase date is missing
    fresh cover from repair 1, motor B: cover has ended
Line 3, filter: refused; maker 0.00, provider 0.00, customer 12.50
    warranty 0, filter: this part isn't covered
    warranty 0, filter: the purchase date is missing
    warranty 0, filter: this cause of failure isn't covered
    warranty 1, filter: this part isn't covered
    warranty 1, filter: the purchase date is missing
    warranty 1, filter: this cause of failure isn't covered
    warranty 2, filter: this part isn't covered
    warranty 2, filter: the purchase date is missing
    warranty 2, filter: this cause of failure isn't covered
Line 4, open cabinet: removed; maker 0.00, provider 0.00, customer 0.00
    warranty 0, filter: this part isn't covered
    warranty 0, filter: the purchase date is missing
    warranty 0, filter: this cause of failure isn't covered
    warranty 1, filter: this part isn't covered
    warranty 1, filter: this kind of cost isn't covered
    warranty 1, filter: this cause of failure isn't covered
    warranty 2, filter: this part isn't covered
    warranty 2, filter: the purchase date is missing
    warranty 2, filter: this cause of failure isn't covered
    30.00 overlaps line 1
Line 5, travel: awaiting proof; maker 0.00, provider 0.00, customer 40.00
    warranty 0, motor B: the purchase date is missing
    warranty 1, motor B: this kind of cost isn't covered
    warranty 2, motor B: the purchase date is missing
    fresh cover from repair 1, motor B: this kind of cost isn't covered
    warranty 0, filter: this part isn't covered
    warranty 0, filter: the purchase date is missing
    warranty 0, filter: this cause of failure isn't covered
    warranty 1, filter: this part isn't covered
    warranty 1, filter: this kind of cost isn't covered
    warranty 1, filter: this cause of failure isn't covered
    warranty 2, filter: this part isn't covered
    warranty 2, filter: the purchase date is missing
    warranty 2, filter: this cause of failure isn't covered
Bill 322.50, after 30.00 of overlap: maker 0.00, provider 0.00, customer 322.50
Please send proof of purchase.

Bought on 2022-03-15
Line 0, motor B: covered; maker 180.00, provider 0.00, customer 0.00
Line 1, open cabinet: partly covered; maker 0.00, provider 5.00, customer 25.00
    warranty 0, motor B: cover has ended
    warranty 1, motor B: this kind of cost isn't covered
    fresh cover from repair 1, motor B: cover has ended
    25.00 goes to the deductible
Line 2, fit motor: covered; maker 0.00, provider 60.00, customer 0.00
Line 3, filter: refused; maker 0.00, provider 0.00, customer 12.50
    warranty 0, filter: this part isn't covered
    warranty 0, filter: cover has ended
    warranty 0, filter: this cause of failure isn't covered
    warranty 1, filter: this part isn't covered
    warranty 1, filter: this cause of failure isn't covered
    warranty 2, filter: this part isn't covered
    warranty 2, filter: this cause of failure isn't covered
Line 4, open cabinet: removed; maker 0.00, provider 0.00, customer 0.00
    warranty 0, filter: this part isn't covered
    warranty 0, filter: cover has ended
    warranty 0, filter: this cause of failure isn't covered
    warranty 1, filter: this part isn't covered
    warranty 1, filter: this kind of cost isn't covered
    warranty 1, filter: this cause of failure isn't covered
    warranty 2, filter: this part isn't covered
    warranty 2, filter: this cause of failure isn't covered
    30.00 overlaps line 1
Line 5, travel: covered; maker 0.00, provider 40.00, customer 0.00
Bill 322.50, after 30.00 of overlap: maker 180.00, provider 105.00, customer 37.50
Case for a new machine: fault 0 follows repairs of the same part on 2 days

At the agreed rates
Line 0, motor B: covered; maker 150.00, provider 0.00, customer 0.00
    30.00 is written off, at a rate of 150.00
Line 1, open cabinet: partly covered; maker 0.00, provider 3.00, customer 25.00
    warranty 0, motor B: cover has ended
    warranty 1, motor B: this kind of cost isn't covered
    fresh cover from repair 1, motor B: cover has ended
    2.00 is written off, at a rate of 28.00
    25.00 goes to the deductible
Line 2, fit motor: covered; maker 0.00, provider 55.00, customer 0.00
    warranty 0, motor B: cover has ended
    warranty 1, motor B: this kind of cost isn't covered
    fresh cover from repair 1, motor B: cover has ended
    5.00 is written off, at a rate of 55.00
Line 3, filter: refused; maker 0.00, provider 0.00, customer 12.50
    warranty 0, filter: this part isn't covered
    warranty 0, filter: cover has ended
    warranty 0, filter: this cause of failure isn't covered
    warranty 1, filter: this part isn't covered
    warranty 1, filter: this cause of failure isn't covered
    warranty 2, filter: this part isn't covered
    warranty 2, filter: this cause of failure isn't covered
Line 4, open cabinet: removed; maker 0.00, provider 0.00, customer 0.00
    warranty 0, filter: this part isn't covered
    warranty 0, filter: cover has ended
    warranty 0, filter: this cause of failure isn't covered
    warranty 1, filter: this part isn't covered
    warranty 1, filter: this kind of cost isn't covered
    warranty 1, filter: this cause of failure isn't covered
    warranty 2, filter: this part isn't covered
    warranty 2, filter: this cause of failure isn't covered
    30.00 overlaps line 1
Line 5, travel: covered; maker 0.00, provider 35.00, customer 0.00
    warranty 0, motor B: cover has ended
    warranty 1, motor B: this kind of cost isn't covered
    fresh cover from repair 1, motor B: this kind of cost isn't covered
    warranty 0, filter: this part isn't covered
    warranty 0, filter: cover has ended
    warranty 0, filter: this cause of failure isn't covered
    warranty 1, filter: this part isn't covered
    warranty 1, filter: this kind of cost isn't covered
    warranty 1, filter: this cause of failure isn't covered
    warranty 2, filter: this part isn't covered
    warranty 2, filter: this cause of failure isn't covered
    5.00 is written off, at a rate of 35.00
Bill 280.50, after 30.00 of overlap and 42.00 written off: maker 150.00, provider 93.00, customer 37.50
Case for a new machine: fault 0 follows repairs of the same part on 2 days

With the deductible waived at 300.00
Line 0, motor B: covered; maker 180.00, provider 0.00, customer 0.00
Line 1, open cabinet: covered; maker 0.00, provider 30.00, customer 0.00
Line 2, fit motor: covered; maker 0.00, provider 60.00, customer 0.00
Line 3, filter: refused; maker 0.00, provider 0.00, customer 12.50
    warranty 0, filter: this part isn't covered
    warranty 0, filter: cover has ended
    warranty 0, filter: this cause of failure isn't covered
    warranty 1, filter: this part isn't covered
    warranty 1, filter: this cause of failure isn't covered
    warranty 2, filter: this part isn't covered
    warranty 2, filter: this cause of failure isn't covered
Line 4, open cabinet: removed; maker 0.00, provider 0.00, customer 0.00
    warranty 0, filter: this part isn't covered
    warranty 0, filter: cover has ended
    warranty 0, filter: this cause of failure isn't covered
    warranty 1, filter: this part isn't covered
    warranty 1, filter: this kind of cost isn't covered
    warranty 1, filter: this cause of failure isn't covered
    warranty 2, filter: this part isn't covered
    warranty 2, filter: this cause of failure isn't covered
    30.00 overlaps line 1
Line 5, travel: covered; maker 0.00, provider 40.00, customer 0.00
Bill 322.50, after 30.00 of overlap: maker 180.00, provider 130.00, customer 12.50
The deductible is waived.
Case for a new machine: fault 0 follows repairs of the same part on 2 days
