# Reviews

## 2027-01-07, at 5bc360b
Two small bugs, both in reading the window's bytes, and each needs an uncommon window. I found none in editing, sending, stops, the lock or Ctrl-D.

I ran the built program between pseudo-terminals, playing both the window and the host, and also in tmux. I tried:
- About 11,000 random steps and 700 pages against a model written from NOTES.md, comparing the screen, red fields, the cursor and the host's bytes. They never differed.
- Odd, slow and 20 MB pastes, other terminals' keys, keys that arrive in pieces, 500,000 held keys, and windows from one row to 300x1000.
- Hosts that flood, stop themselves, close their line or leave children behind, odd arguments and variables, and the stand-in inside itself.
- Tables that are cut short, doubled, linked, or have a BOM or CRLF.

The *card* below is FF `Ballet ` ESC `T*` space LF `Owned ` ESC `N$!` ESC `U`.

### Bugs
1. **In a Latin-1 window, accented letters vanish with no warning.**
   - Input: on the card, the window sends `Copp`, the byte E9, `lia` and Enter. A Latin-1 locale in LANG and LC_ALL makes no difference.
   - Right: Ballet is sent as `Coppélia`, or else the `é` is refused, so that the bell rings, the field turns red and Enter stops. README.md says that of a refused character, and a paste of such bytes gets it. Nothing says that the window has to use UTF-8.
   - Seen: no bell and no stop. The host gets Ballet `Copplia`.
2. **rxvt's Shift-F11 and Shift-F12 swallow the typing that follows them.**
   - Input: on the card, Tab, Shift-F11 (ESC `[23$`), then `125` at a typist's pace, beginning 0.8 s later, and Enter. I sent those bytes myself, and didn't run rxvt.
   - Right: Owned is sent as `125`. NOTES.md has an unlisted key ignored, and a dropped key ring the bell.
   - Seen: Owned stays empty, no bell rings, and the host gets STX ETX. After a pause of 1.5 s, the typing arrives.

### For the owner to decide
I saw each of these. They follow the rules as written, or are named gaps, but each could hurt. The worst are first.
1. **A dropped key doesn't make Enter stop.** With a host that redraws a clock, and 0.1 s of lag, I typed `125` in Owned. The `2` met the redraw and was dropped with a bell, the `5` cleared the notice, and Enter sent `15`. Typing `Swan Lake` too soon after Enter sent `an Lake` in the same way. Should a drop mark the field that's typed in next?
2. **A page that the host refuses is no longer protected.** In the wardrobe, I renamed a costume, put 9 on loan and pressed Enter, which gave `Not saved`. F8 then went on without a stop, and the new name was lost. One Ctrl-Q hangs up there too. The stand-in can't tell a refusal from a save.
3. **A redraw ends a stop.** I typed `Giselle`, Tab, `12` and F8, which stopped. The host redrew its clock, and my next card, Tab `Sylvia` Tab `3` Enter, was sent for this one, as `Sylviae` and `3`.
4. **Inside tmux, a key that's pressed under lock can reach the next form.** With the outer window stalled on LOCKED, `late` and Enter were sent for a form that I hadn't seen.
5. **A search form can replace a last entry.** If its field begins where Ballet does, then after sending `Giselle` and searching for `7`, Ctrl-D makes Ballet `7`.
6. **A message's wrong length is trusted.** One that was too short turned `Giselle` into `ved!lle`, which Enter sent. One that was too long swallowed the unlock, and left the keyboard locked.
7. **Held keys are easily lost.** One Ctrl-Q loses them without asking. Enter under lock drops them with a bell, and the next Enter sent `Swan` for `Swan Lake`. A function key that the model lacks, such as F9, doesn't drop them, though NOTES.md makes no exception for it.
8. **A key whose bytes arrive apart can be typed as text.** Left, with 0.1 s after its ESC, sent `Swan[D`. A bad link could do that.
9. **A paste whose end never arrives takes every later key, even Ctrl-Q.** The status line still said READY 40 s later.
10. **Ctrl-D refuses the host's own `n/a` in a numeric field.** That's the open question in NOTES.md.
11. **The host can write to the window through /proc,** as README.md warns.
12. **Defining the largest form's 65,536 fields again without a clear takes 14 s,** against 0.1 s the first time. No real form is near that size.

### What's called proved
In a scratch copy, I made the session use every key twice, and never open the keyboard after the second unlock. All 188 claims were still proved. So passing the window's keys to the rules, and opening the keyboard at all, rest on tests alone.

## 2027-01-07, at 537ef2f
One bug, which can lose the host's data at a hang-up. The code is the same as at the review above, so I looked where that one didn't, and don't repeat its findings.

I ran the built program between pseudo-terminals, playing both the window and the host, and also under bash and in tmux. I tried:
- Hang-ups on hosts that are behind a script, a pipe, `flock` or job control, two hang-ups in a row, and other signals.
- Suspending and resuming the stand-in, starting it in the background, redirecting its streams, and what the host inherits.
- Every control key and Alt key just before typing, Latin-1's upper half in tmux, resizing during a stop, a window whose size is misreported, and NO_COLOR.
- Hosts that rewrite a card without clearing it, print errors, send bad addresses, flood with clears or locks, or end while the window is slow.
- Odd bytes and numbers in a table, and the wardrobe's refusals with Ctrl-Z and Ctrl-D.

### Bug
1. **A host that a script started can be killed at once at a hang-up, in the middle of saving.** It happens if the host lets go of the dead line before it saves, as by turning to a log.
   - Input: put this in the file `host`, run `understudy sh -c 'sh host; true'`, and press Ctrl-Q.

         trap 'exec </dev/null >>log 2>&1; : > stock; sleep 0.2; echo Giselle > stock; exit' HUP
         echo old > stock; printf '\fName \033T* \033U'; sleep 9 & wait

   - Right: `stock` has `Giselle`. NOTES.md says that the host gets SIGHUP, and is killed 2 s later, and this one needs 0.2 s. The project's own test expects that time for a host that's started this way. With `understudy sh host`, it saved in 10 runs of 10.
   - Seen: it saved in none of 10. `stock` was left empty in five, and still had `old` in the rest. The stand-in exited with 0 after about 0.1 s, with no warning. SIGTERM, closing the window and `understudy flock lock sh host` lose the save too.

### For the owner to decide
I saw each of these. They follow the rules as written, or no rule covers them, but each could hurt. The worst are first.
1. **Typing that I abandon can be sent for the next costume, if the host doesn't clear.** I changed Ballet from `Swan` to `Swan Lake`, typed `12` in Owned, and pressed F8 and Ctrl-Y. The host wrote `Ondine` over `Swan`, and left the cells that it knew as blank. Enter sent `Ondineake` and `12`. Should going on from that stop put the fields back?
2. **A hang-up doesn't end the host's input.** A host that ignores SIGHUP, and saves when its input ends, was killed without saving: `trap '' HUP; cat > pages; echo saved > stock`. A real line would have closed.
3. **Ctrl-Q kills the host's `nohup` jobs at once.** A one-second save in the background was lost, though it finishes if the host ends by itself.
4. **The host's stray text overwrites typing, which then isn't sent.** On the card, I typed `Giselle` and `12`. The host printed `Warning: low disk` as an error, and unlocked. That replaced Owned with no bell or notice, and Enter sent only Ballet. The text after a move to row -1 did the same, with a notice, though after a move below the screen it's left out.
5. **In a window that doesn't mark its pastes, a paste is just keys.** `Giselle`, a line break and `12` sent the page at the line break. NOTES.md says that a paste goes into one field or is refused, and names no such limit.
6. **The status line can say READY while every key is dropped.** That lasts for good if the window is one row or column smaller than the system says. It also lasts while a host locks and unlocks faster than the window answers, even with nothing more drawn: every 0.25 s, with 0.3 s of lag.
7. **A message is cut off at the window's edge, with no sign.** One of 92 characters lost its ending, `NOT saved`.
8. **A table can't have `#` as a character, and doesn't say so.** `page-field DLE #` loads, and sends only DLE. `unlock ESC #` is refused, but the error points at another line. `0x23` works.
9. **With NO_COLOR, a marked field looks like any other,** unless it has the cursor.
10. **SIGUSR1 and SIGALRM aren't hang-ups.** The host is killed with no SIGHUP, and the window is left raw.
