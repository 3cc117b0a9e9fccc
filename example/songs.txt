# Short, made-up songs. Each line of notes is a verse.

song: Hommikutuul
length: 1:05
tempo: 60
key: G
allowed: E F G

part: Soprano
  sung by: Soprano, Treble
  needs: 30
  notes: G4:2 B4:1 D5:1 | E5:2 D5:2 | F#5:3 E5:1 | D5:2 B4:1 A4:1 | G4:4
  notes: G4:2 B4:1 D5:1 | E5:2 D5:2 | F#5:3 E5:1 | D5:2 B4:1 A4:1 | G4:4
  notes: G4:2 B4:1 D5:1 | E5:2 D5:2 | F#5:3 E5:1 | D5:2 B4:1 A4:1 | G4:4
part: Alto
  notes: D4:2 G4:2 | G4:2 B4:2 | A4:4 | G4:2 F#4:2 | D4:4
  notes: D4:2 G4:2 | G4:2 B4:2 | A4:4 | G4:2 F#4:2 | D4:4
  notes: D4:2 G4:2 | G4:2 B4:2 | A4:4 | G4:2 F#4:2 | D4:4
part: Tenor
  notes: B3:2 D4:2 | C4:2 D4:2 | D4:3 C4:1 | B3:2 C4:2 | B3:4
  notes: B3:2 D4:2 | C4:2 D4:2 | D4:3 C4:1 | B3:2 C4:2 | B3:4
  notes: B3:2 D4:2 | C4:2 D4:2 | D4:3 C4:1 | B3:2 C4:2 | B3:4
part: Bass
  notes: G3:4 | C3:2 B2:2 | D3:4 | G3:2 D3:2 | B2:4
  notes: G3:4 | C3:2 B2:2 | D3:4 | G3:2 D3:2 | B2:4
  notes: G3:4 | C3:2 B2:2 | D3:4 | G3:2 D3:2 | B2:4

song: Meremeeste laul
length: 0:35
tempo: 96
key: Dm
allowed: Cm Dm Em

part: Tenor 1
  sung by: Tenor
  needs: 10
  notes: D4:1.5 E4:0.5 F4:2 | G4:2 F4:1 E4:1 | D4:4
  notes: D4:1.5 E4:0.5 F4:2 | G4:2 F4:1 E4:1 | D4:4
  notes: D4:1.5 E4:0.5 F4:2 | G4:2 F4:1 E4:1 | D4:4
  notes: D4:1.5 E4:0.5 F4:2 | G4:2 F4:1 E4:1 | D4:4
part: Tenor 2
  sung by: Tenor
  needs: 8
  notes: A3:2 D4:2 | Bb3:2 C#4:2 | A3:4
  notes: A3:2 D4:2 | Bb3:2 C#4:2 | A3:4
  notes: A3:2 D4:2 | Bb3:2 C#4:2 | A3:4
  notes: A3:2 D4:2 | Bb3:2 C#4:2 | A3:4
part: Bass
  notes: D3:4 | G2:2 A2:2 | D3:4
  notes: D3:4 | G2:2 A2:2 | D3:4
  notes: D3:4 | G2:2 A2:2 | D3:4
  notes: D3:4 | G2:2 A2:2 | D3:4

song: Väike kägu
length: 0:30
tempo: 112
key: F
allowed: Eb F G

part: Melody
  sung by: Treble, Soprano
  notes: C5:1 A4:1 r:1 | C5:1 A4:1 r:1 | G4:1/3 A4:1/3 Bb4:1/3 D5:1 C5:1 | F4:3
  notes: C5:1 A4:1 r:1 | C5:1 A4:1 r:1 | G4:1/3 A4:1/3 Bb4:1/3 D5:1 C5:1 | F4:3
  notes: C5:1 A4:1 r:1 | C5:1 A4:1 r:1 | G4:1/3 A4:1/3 Bb4:1/3 D5:1 C5:1 | F4:3
  notes: C5:1 A4:1 r:1 | C5:1 A4:1 r:1 | G4:1/3 A4:1/3 Bb4:1/3 D5:1 C5:1 | F4:3
part: Alto
  notes: F4:2 r:1 | F4:2 r:1 | C4:2 E4:1 | A3:3
  notes: F4:2 r:1 | F4:2 r:1 | C4:2 E4:1 | A3:3
  notes: F4:2 r:1 | F4:2 r:1 | C4:2 E4:1 | A3:3
  notes: F4:2 r:1 | F4:2 r:1 | C4:2 E4:1 | A3:3

song: Põhjatäht
length: 1:20
tempo: 48
key: Bb
allowed: A Bb

part: Soprano
  notes: F5:4 | G5:8 | Bb5:4 | F5:4
  notes: F5:4 | G5:8 | Bb5:4 | F5:4
  notes: F5:4 | G5:8 | Bb5:4 | F5:4
part: Alto
  notes: Bb4:4 | Eb5:8 | D5:4 | Bb4:4
  notes: Bb4:4 | Eb5:8 | D5:4 | Bb4:4
  notes: Bb4:4 | Eb5:8 | D5:4 | Bb4:4
part: Tenor
  notes: D4:4 | Bb3:8 | F4:4 | D4:4
  notes: D4:4 | Bb3:8 | F4:4 | D4:4
  notes: D4:4 | Bb3:8 | F4:4 | D4:4
part: Bass
  notes: Bb2:4 | Eb3:8 | F2:4 | Bb2:4
  notes: Bb2:4 | Eb3:8 | F2:4 | Bb2:4
  notes: Bb2:4 | Eb3:8 | F2:4 | Bb2:4

song: Kodutee
length: 0:45
tempo: 72
key: D
allowed: C D Eb

part: High voices
  sung by: Soprano, Alto, Treble
  notes: D4:1 F#4:1 A4:2 | B4:2 D5:2 | A4:2 F#4:1 E4:1 | D4:4
  notes: D4:1 F#4:1 A4:2 | B4:2 D5:2 | A4:2 F#4:1 E4:1 | D4:4
  notes: D4:1 F#4:1 A4:2 | B4:2 D5:2 | A4:2 F#4:1 E4:1 | D4:4
part: Low voices
  sung by: Tenor, Bass
  notes: D3:1 F#3:1 A3:2 | B3:2 D4:2 | A3:2 F#3:1 E3:1 | D3:4
  notes: D3:1 F#3:1 A3:2 | B3:2 D4:2 | A3:2 F#3:1 E3:1 | D3:4
  notes: D3:1 F#3:1 A3:2 | B3:2 D4:2 | A3:2 F#3:1 E3:1 | D3:4
