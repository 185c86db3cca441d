# Reviews

## 2027-01-07, at 9cdab1f (after Undo)
I ran the built server on Postgres, as one copy and as two, and found one bug. It loses no data.

### Bug: resets or undos that wait for one service's lock hold up every other service
**Input.** One copy is serving. `store` announces 30, and ada resets it to 3, which is entry 2. Hold its history's lock from psql, as src/turns.tests does to stand for a stuck copy:

    begin; select from st_group for update; select pg_sleep(12); commit;

Now register `search` and issue it a key, so that it isn't locked. Send 14 undos of `store`'s entry 2 at once, in ada's session. A second or two later, look up `search`, announce for it, and open the Services page.

**Right answer.** All three are answered at once. NOTES.md says "While a service's history is locked, its updates wait, but lookups and other services' updates don't", and README.md says that up to six locked services don't hold up lookups, the console's pages or another service's announcements.

**What it did.** All three waited 10 seconds, until the lock was released. With 20 undos and the lock held for 45 seconds, they failed after 30: the lookup and the announcement with 503, and the page with 504.
- 14 resets do the same, and so do 12 undos beside two of `store`'s announcements.
- With six locked services that each have two announcements waiting, two undos are enough.
- 13 undos alone held up nothing, nor did 300 announcements. Nor did a flood of resets when nothing else held the lock.

### Known gaps, for the owner to decide
README.md or NOTES.md names each of these, so they aren't counted as bugs. I tried each, and each could hurt a user.
1. **A removed admin can get back in.** grace invited `sock` and kept the code, and ada removed grace. The code still worked, and `sock` then reset a service. The key that grace had issued still worked too. Should a removal end that admin's unused invitations?
2. **Undoing an undo lets the leftover take over.** A reset from 90000 to 1 fenced the old key. It was undone, and that undo was undone. The service was at 1 again, but with no fence, so the old key's 90001 got 201 and replaced the rebuilt service's endpoints. The ticket asks for this, but the button gives no warning.
3. **An `Idempotency-Key` outlasts a reset.** Version 10 was accepted under `v10`, and the service was reset to 1. The same key's same announcement under `v10` got 201, but nothing was saved, and lookups still gave 1. A rebuilt service that keeps its key, and names its requests by version, could meet this for a day. A key that's newly issued doesn't. Likewise, a `stale` refusal was repeated after an undo had removed its cause.
4. **A mistaken reset can lose its Undo at once.** A service at 90000 was reset to 9000. A late 89990 was then accepted, so the undo got 409, and lookups gave 89990's endpoints. The ticket asks for this too.
5. **One key can fill the disk.** One caller's largest announcements added about 9 MB a second to a history that can't be trimmed. Revoking the key stops that, but frees nothing.
6. **`/healthz` said 200 with the database stopped,** while lookups got 503.

The question at the top of NOTES.md is still open: an undo that lifts a fence got 400 without a password, though the ticket mentions none. I didn't try an upgrade with an older release left running.

### What else I tried, and found right
- Versions at 0, 1, 2³¹ − 1, 2³¹ and 2³¹ + 1 from the current one, versions outside 32 bits, and entry numbers at the ends of 64 bits.
- Odd JSON, paths, page cursors, labels, reasons and endpoints, with NULs, markup and 4-byte characters. Other sites' forms, and revoking a key through another service's path.
- Revoking a key that was flooding one or two copies, and fencing one that was flooding one. Ending a flooding session by a password change, a removal and signing out everywhere. Each took 0.3 seconds or less.
- A stranger who keeps guessing ada's password from another address. She could still sign in and undo.
- Killing a copy five times, and cutting its database connections, while a service retried under `Idempotency-Key`s. The history had exactly the 1,403 accepted versions.
- Giving a removed admin's name in `ADMIN_NAME`, in another case or with spaces.
- Paging through 115 services, many with long names. On a history of 300,000 entries, a lookup, a reset and an undo each took 0.2 seconds or less.
