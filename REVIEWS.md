# Reviews

## 2027-01-08, of f65e30c

I read the rules, forms and screens, and tried the page through page tests that aren't committed. All
that's reported below was seen in Chromium, and starts from the sample archive.

### Bugs

**1. If another tab extends a reel at its beginning while a form is saving, the form saves other
footage than was typed. An uncleared use can then be stamped Cleared, with no warning.**

1. Set the start of reel N-2207 to 01:00:00:00.
2. In tab A, open Silver Harvest and edit passage 3. Give it N-2207, from 01:03:30:00 to 01:05:00:00,
   and press Save. Leave "Change the borrowed footage too?" open.
3. In tab B, preview this list, press "Extend all", and import it.

       TITLE: Early
       001 N-2207 V C 00:58:00:00 00:58:05:00 10:00:00:00 10:00:05:00

4. In tab A, press "Correct the log".
5. Ask about The Herring Years, for Streaming in the United States and Australia, from Jan 1, 2027
   through Dec 31, 2028.

*The right answer:* step 4 is refused, since README.md says that a form won't save timecodes in a source
whose start another tab has changed since the form opened. If it did save, it would have to keep the
typed timecodes. Without step 3 it does, and the answer is Not cleared, for 1 min of N-2207
01:03:30:00–01:04:30:00.

*What it did:* it said "Saved the passage.", and saved N-2207 **01:01:30:00–01:03:00:00**, two minutes
early. The desk said "Every frame of its 12 min is licensed for this use", and stamped it **Cleared**.

Step 4 isn't refused either if tab B changes the start by hand, though the footage is then the one that
was meant. If step 3 comes before Save, the form is rightly refused.

A license goes wrong in the same way, with no question open, if its tab hasn't yet heard of the other's
save (`is_heard: false` in a test). Start H-03 at 01:00:00:00, press "License…" on stretch 2 of The
Herring Years, and type a reference. Have another tab extend H-03 to 00:59:00:00, and press Save. The
form said 01:01:02:12–01:01:20:00, and the license was saved for **01:00:02:12–01:00:20:00**.

**2. A form isn't refused over a changed start if the reel was added after the form opened.** This is
minor. In tab A, press "Add passage" in Voices of the Quay. In tab B, add reel T9, which starts at
05:00:00:00 and runs 10 min. In A, choose T9 and type 05:02:00:00 to 05:02:10:00. In B, change T9's start
to 05:01:00:00. In A, press Save.

*The right answer:* it's refused, by the same rule. *What it did:* it saved those timecodes with no
warning. They're now one minute into the reel, and were two minutes in when they were typed.

### For the owner to decide

Each follows README.md, and could hurt a clerk.

- **An M2 line goes to the event above it, even if it names another reel.** Event 001 is H-03
  00:00:52:00–00:01:02:00, event 002 is music, and then comes `M2 H-03 050.0 00:00:52:00`. The shot is
  logged at normal speed, and streaming it in the United States is Cleared. At double speed it runs to
  00:01:12:00, which isn't licensed for that. Should an M2 that doesn't fit its event refuse the list?
- **A skipped line isn't reported.** If the last event has a no-break space before its number, as text
  from an email may, the program ends one shot early. A 20 s list whose second shot is unlicensed became
  a 10 s program, and was Cleared. Only the preview's running time shows it.
- **Sound is never checked, and the stamp doesn't say so.** A list with R-101's picture over sound from
  an unlicensed part of N-2207 is Cleared.
- **Once Undo is gone, an extension at a reel's beginning can't be taken back by editing the reel.**
  Start H-03 at 01:00:00:00, extend it to 00:59:00:00, reload, and delete the imported program. Typing the
  old start and length back in is accepted with no warning, and HAL-1 then reads 01:01:00:00–01:02:02:12,
  a minute later than its contract.
- **A list made at 24 frames a second gets a misleading reason.** Source 00:01:00:20–00:01:10:04 at record
  10:00:00:00–10:00:09:08 is a good shot at 24, and is unidentified because its "lengths differ".
- **A list that's imported twice gives two programs that look the same** where one is chosen, as
  "X (10 s)" and "X (10 s)". Their sources may differ.

### What held

- 30 random lists of 24 events, with dissolves and with shots on the edges of reels and licenses. Some
  reels were extended, at either end, and some weren't. After a reload, every stretch from a reel matched
  a frame-by-frame model written apart, and The Herring Years' stretches hadn't changed.
- A shot that dissolves in and out, a dissolve between two parts of one reel, and shots that end on and
  past 99:59:59:24.
- A double click on Import, and 200 random steps that began in a preview.
- Tables that shrink while their second page is showing (in the simulated browser).
- An import with the storage full, then a backup, an empty register and a restore. A backup that's cut
  short is refused, and one with a byte order mark is read.
- A program of 1,500 shots from 200 reels, under 600 licenses with differing territories and terms. The
  whole test took 11 s.

## 2027-01-08, of fd1fcc7

The code hasn't changed since the review above, so its two bugs are still open. That review was mostly of
edit lists and extending. This one is of the desk, the territory and date fields, and saving. I drove the
built site in Chromium with real key and mouse events, from scripts that aren't committed.

### Bugs

I found no new one.

### For the owner to decide

None breaks README.md. The first four can give a Cleared stamp that the clerk wouldn't want.

- **A tab whose save has failed stops following other tabs, and doesn't say so.** Fill the browser's
  storage, and add an owner in tab A. In tab B, delete license DEED-2, which is saved since it frees room.
  Tab A still stamps Voices of the Quay Cleared for Streaming in the United States and Australia through
  2030, though 4 min of it now has no license. Its warning says only that its own changes weren't saved,
  and the backup that it asks for has DEED-2 in it. Should it say that it's out of date?
- **"EU" and Enter gives all of Europe,** since that's the start of the word. Ask about Coastal News
  No. 212 for Home video in Russia, press "License…", and replace Russia with "EU". The use is Cleared.
  The chip does say "Europe", but contracts often say "EU", and there's no entry for it.
- **One Backspace too many widens a license.** With the chips "Europe" and "Except Russia", type "ch" and
  press Backspace three times. The third removes the exception, and once that's saved the use above is
  Cleared. Holding the key down is safe.
- **A list's first event can be skipped too.** If a file begins with a byte order mark and then an event,
  and has one Latin-1 byte further on, that event is dropped. A 20 s list whose first shot is unlicensed
  became a 10 s program, and was Cleared. It's a rare file, and another case of "A skipped line isn't
  reported", above.
- **Searching the licenses for a country finds only those that spell it out.** "France" finds none of
  the sample's, though most of them grant it, as part of Europe or the world.
- **A very large program stalls the desk.** I tried 2,000 shots from 200 reels, under 1,000 licenses with
  differing territories and terms. Each territory that was typed and picked took 12 s, and so did a saved
  license, an Undo and a reload. With 300 shots and 180 licenses, each took under 2 s.

### What held

- 40 random registers with borrowing, second sources and starts, whose licenses drew on all 250
  territories and all six outlets. I read the page's words back, "except" included, and compared them with
  a frame-by-frame model written apart. The stamp, 237 windows, the map, the calendar and 241 downloaded
  stretches matched, and so did the lengths of 15 cleared cuts.
- Dates typed a key at a time: February 30, and years of two and five digits. The desk gives no stamp for
  them. Terms read the same in four time zones, from UTC−11 to UTC+14.
- The territory field with the arrows, a resting mouse, Escape, Tab, and double clicks on entries and chips.
- Dragging a lender's passage, with either answer and then Undo. A held Enter, a double click on Save,
  Escape and the browser's Back never agree to "Change the borrowed footage too?". A double click makes
  one cleared cut.
- A browser that's killed just after a save keeps it. A tab that was frozen, or that Back returns to, drops
  its stamp for a license that was deleted meanwhile. A tab that only looks leaves another's Undo alone.
- After a failed save, no edit, Undo or Redo overwrote what another tab had saved since.
- A backup with odd characters in a title restores the same records. One with a repeated key, or an empty
  or impossible last day, isn't restored. A UTF-16 list is refused.
- The print layout at a page's width, which has all 500 rows of a full page of stretches.
