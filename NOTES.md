# Notes

## Open questions
- **Does a declared field that the template never uses count as a disagreement?** Here it doesn't, so that a revision can drop a passage while the program goes on sending the same records. The reply lists such fields.
- **What happens to the records after a marker whose revision was refused?** They're rejected until a marker succeeds. Carrying on with the old template would send wording that the team meant to replace.
- **Who may connect?** The spec has no accounts, so anyone who can reach the port may, and nothing is encrypted. The server keeps nothing, and a connection sees only its own data.

## Rules that must always hold
1. No record becomes a letter until its template has been checked against the fields that we said we'd supply.
2. No half-filled letter goes out. A record that lacks a value that its letter needs is rejected whole.
3. What a customer's data says is only ever printed. It's never run as template instructions, or as markup.
4. Every record gets exactly one letter or one rejection, in the order that we sent them.
5. A letter comes from one template version: the one that the last marker before its record named.
6. A letter holds nothing from any other record or connection.
