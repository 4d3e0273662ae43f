# Mail Merge Stream

A TCP server that turns a stream of customer records into finished letters.
