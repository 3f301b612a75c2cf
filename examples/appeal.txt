# Ada has been entered twice.
sam begin
sam add ada name="Ada Lovelace" email=ada@old.example
sam add ada2 name="A. Lovelace" email=ada@new.example
sam pledge ada 40
sam commit

# Two volunteers start work, and Sam merges the records under them.
vic begin
wes begin
sam begin
sam merge ada2 into ada take email
sam commit

# Vic's pledge and phone number are forwarded.
vic pledge ada2 25
vic set ada2 phone=555-0100
vic commit

# Wes would overwrite the email that Sam chose.
wes set ada2 email=ada@typo.example
wes commit

# They were two people after all.
sam begin
sam undo ada2
sam commit
