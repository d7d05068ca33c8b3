# Reviews

## 2027-01-08, at d1c6d6c
Two bugs were found, on four cores. Neither is in the rules for events or tails.

### Bugs
1. **A run writes into another run's folder, and replaces its account, without warning.**

       tmp/main run night --for 5s &
       sleep 1.5; mv night old; tmp/main run night --for 2s --seed 2; wait

   - Right: night/ has only the second run's 11 events and its account. The first run goes on in
     old/, or exits with 3, as it does if nothing takes the name. A run is meant to leave another's
     files as they were (NOTES.md).
   - Seen, in four tries of four: both exit with 0 and report no loss. night/events.jsonl has 31
     events of both runs mixed together, with repeated numbers. night/account.json is the first
     run's, with 29 events and `finished` true, and the second run's account is gone. old/ has 9
     events, and `finished` false.
   - A link does it too. Start a run in `current`, a link to an empty folder, and at 1.5 s point
     that at a finished run with `ln -sfn`. That run gains 6 events and loses its account.
2. **A watcher that can't keep up with a wide window blames the strings, says nothing of an
   overload, and is slow to stop.** It takes millions of hits a second, which the options allow.

       tmp/main run wide --for 10s --strings 300 --threshold 300 --noise 10000 --flashes 0 --window 200us

   - Right: nothing is lost, or else the time is `overloaded` and standard error says so, as
     README.md promises when the watcher can't keep up. The strings aren't at fault: they do the
     same work with `--window 5us`, and that run loses nothing.
   - Seen, twice: over 3 s is lost as `unheard`, all of it blind. `overloaded` is 0, and standard
     error is empty.
   - With `--for 60s --strings 1000 --threshold 1000 --noise 9000 --samples 1 --memory 1m --window
     200us`, a SIGTERM at 12 s gave an `until` of 22.6 s, and the exit came 43 s after the signal.
     With `--for 10s` and no signal, that run takes 59 s and loses 6.5 s. With `--window 0us` as
     well, it takes 13 s and loses nothing.

### For the owner to decide
These follow README.md and NOTES.md, and the account gives the lost time, but they could hurt.
- **Should a tail put the flash's own readings at risk?** With `--for 8s --flashes 1 --seed 20
  --samples 1 --memory 1m --tail 10s`, kill string 3 at 2.5 s, two seconds after the first flash.
  That event has none of its readings, even of the coincidence. With no tail, it's complete.
- **Should a tail cost later events?** The same options with `--buffer 1` and no kill give 1 event,
  and 5.5 s of blindness. With no tail, they give 8 events and lose nothing.
- **Should `--buffer` bound a blind run's memory?** `--for 16s --strings 24 --noise 100000 --samples 1
  --memory 1m --margin 14s` takes 6.5 GB, or 25 times `--buffer`. README.md's 2.5 GB is for 8 strings.
- **Should the strings outlast a SIGTERM that's sent to every process,** as by `pkill -f flash` or
  at a shutdown? Today they all count as failed, and the run exits with 1. In the tail ticket's
  case 6, the event is then incomplete, and all its 1.46 s is lost.
- **Should one stalled string cost the others' readings?** With `--for 5s --flashes 100 --samples 65536
  --buffer 8`, stopping string 3 for 2 s makes all the others lose readings too, and the account has
  `no_room`. Without the stall, nothing is lost.
- **Should an event show that it lacks hits?** With `--for 3s --flashes 100` and string 3 stopped for
  0.7 s, 15 events were `complete` with fewer hits than readings.
- **Should a run notice that events.jsonl was removed?** Removed at 1.5 s of `--for 3s`, it's made
  again. The run exits with 0 and counts 15 events, of which 6 are on the disk.

### Tried, with nothing found
- 390 runs with random rules, tails, memories and buffers, under random kills, stalls, pauses of the
  watcher, a hung disk and SIGTERM. Each was compared with all the hits and readings of an undisturbed
  run. No coincidence, hit or reading was missed outside the time given as lost, and the spans,
  `lost` and the exit codes were right.
- The edges of the options, huge and fractional times, one string, no light, 1000 strings, the
  largest readings with a tail, and one processor.
- Odd folder names, a dangling link, two runs at once in a folder, one run's folder inside another's,
  limits on file size and descriptors, closed standard streams and nohup.
- Pauses of 6, 9 and 12 s, and 150 s of running after a restart.

## 2027-01-08, a second review, at e8af7fc
This one looked at runs of several minutes, and at faults that come together. Three more bugs were
found, on four cores. The code hasn't changed since the review above, so its two still stand.

### Bugs
1. **A long event that lacks many replies freezes the watcher for minutes when it ends.**

       tmp/main run long --strings 100 --threshold 1 --margin 10ms --noise 50 --memory 100ms &
       sleep 180; kill $!; wait

   - Right: it writes its one event and exits within seconds. With `--samples 1`, where the same
     hits' readings fit in `--buffer`, that takes 2 s.
   - Seen, twice: the exit came 170 s and 221 s after the signal. A further SIGTERM and a SIGINT did
     nothing. 21 s after the first signal, events.jsonl was still empty and `until` was 0, so whoever
     gives up and sends SIGKILL loses the whole run. It grows faster than the run does: with
     `--buffer 64`, a run of 30 s takes only 2 s to finish.
   - It also holds up the notices in the middle of a run, against rule 6 in NOTES.md. With `--for 200s
     --buffer 64` and no signal, the first event ended at 100 s. The run was then blind for 33 s, and
     had 20 s of `unheard` in all, where a run that doesn't freeze has under 1 s.
2. **Restarting strings can end the whole run, if it's near its limit on open files.**

       (ulimit -n 1024; exec tmp/main run many --for 3s --strings 250 --threshold 25 --flashes 20) &
       sleep 2; kill -KILL $(pgrep -P $!); wait $!

   - Right: a try that has no room is `cannot_start` and is made again later, as happens in the other
     runs, and the run goes on. A run ends early only when every string is given up (NOTES.md).
     Nothing is wrong with the disk, and with no kill these options run for 20 s and lose nothing.
   - Seen, in 6 tries of 20: it exits with 3 and `output was lost: "many/events.jsonl": too many files
     are open`, or the same of strings.jsonl. The events that were waiting and the rest of the run are
     lost. Killing just 20 strings did it in 1 try of 8, and left `finished` false. It wasn't seen
     with 240 strings, or with a limit of 4096.
3. **A lock on events.jsonl stops the watching, if standard error isn't being read.**

       (head -c 65536 /dev/zero; exec tmp/main run held --for 45s) 2>&1 | (sleep 40; tail -c 80) &
       sleep 1; flock -s held/events.jsonl sleep 15; wait

   - Right: 195 events and nothing lost, as with either fault alone. README.md says that neither a
     slow disk nor a full standard error holds up the notices.
   - Seen, in four tries of four: about 114 events, 33 of them incomplete, and 18 s of blindness that's
     put down to the strings as `unheard`. The run stands still until standard error is read, long
     after the lock has gone. One of those tries had a terminal paused by Ctrl-S in place of the pipe.
     A lock of 4 s does no harm.

### For the owner to decide
- **Should a run warn that an event never ends?** `--for 100s --threshold 1 --margin 10ms` makes one
  event, and drops nearly all its readings from about 65 s on, as `no_room`. Standard error stays
  empty. At 90 s the logs were empty too, and account.json had an `until` and a `lost` of 0, so a kill
  would have left nothing.
- **Should a string drop notices that would still be in time?** With `--for 16s --memory 1m --threshold
  8 --flashes 50`, stop string 3 for 12 s, which is within the 15 s that it's waited for. The last
  2.5 s of that are lost as `unheard`, with 23 of the 110 events, though the watcher was reading all
  along. NOTES.md gives only a paused watcher as a reason for a string to drop them.
- **Should README.md's memory figure count the strings?** With `--strings 24 --threshold 24 --noise
  100000 --window 0us --flashes 0 --memory 1m`, they take 3.3 GB after a minute, and the watcher 14 MB.
  The options allow 100 such strings.

### Tried, with nothing found
- 3,000 restarts in five minutes, which left no descriptors, threads, processes or memory behind.
- `blind` and `lost_by_string` against strings.jsonl, in eight runs with random kills and thresholds.
- One event of 3.1 GB, and the watcher's memory with a hung disk and four kinds of event.
- Rotating events.jsonl or cutting it short, removing account.json, and replacing the program before
  a restart. What a cut removes goes unnoticed, as in the question above about removing the file.
- Starting with signals blocked or ignored, SIGCHLD among them, under `timeout` or `nice`, or on one
  processor that others keep busy. A broken standard error, and further signals while a stream is full.

### Afterwards
The gate failed on this review's commit, in two scripts. Both causes have been mended, and the five
bugs above have not.
- A run could end earlier than its signal, if the watcher was held up in the middle of a round.
- test/overload.py's 1000 strings kept another script's string from running for 4 s, so it had hung.

The scripts in slow/ fail on this shared machine, both before and after those changes. In
slow/full_size.py, `--for 15s --strings 200` is overloaded every time, where it should lose nothing.
slow/restarts.py passed in 2 tries of 5, and failed in the others when 990 strings were killed.
