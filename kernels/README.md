# The kernels
The calls in ../calls/ deal with signs and failures, and leave their hard work to the modules here.
Everything here is private to the package.

## Code that runs
Each file at the top of this folder is a module whose code runs in a user's program. The .tests file
beside it checks what the tests in ../tests/ can't see, such as its tables.

| Module | What it works out | For |
|-|-|-|
| products | A rounded product, or a sum of two | `mul` and rotations |
| quotient | Long division | `div` and `heading` |
| root | A square root | `sqrt` and `length` |
| hypotenuse | The root of a sum of squares | `length` |
| logarithm | A base-two logarithm | `log2` |
| exponential | A power of two | `exp2` |
| cosine | A cosine, of turns or of degrees | Sines, cosines and rotations |
| arctangent | The angle of a vector | `heading` |
| cubic | A short series | cosine and arctangent |
| digits | A fraction's decimal digits, and back | `parse` and printing |

Where more than one answer would be accurate enough, the module has a `recipe`, which gives the
exact bits in plain integers. The code is proved to match it, and the error bounds are proved of it.

## The rest
A file in these folders that's named after a module is a `part` of that module.

| Folder | What's in it |
|-|-|
| tables/ | Code that only the build runs, to work out the modules' tables. series.stet has the power series that they share. |
| definitions/ | What the claims mean by a correct rounding, a true power and a true angle. The lemmas about powers and angles are in its own proofs/. |
| proofs/ | Most of the lemmas. A file whose name ends in `_error` proves an error bound, and polynomials.stet is shared by those. |
| lemmas/ | The lemmas and words that mustn't go in proofs/. bounds.stet has the ones that several modules share. |

## What goes where
A program that trusts a release of the package loads none of the folders that are named proofs/,
here or at the top of the project. The package's own `stet prove` doesn't show when that matters.

- **Put a new lemma in proofs/,** unless one of the next rules applies.
- **Keep the public proofs out of it,** along with every word that they or a call's claims use.
  Those go in ../laws/, in definitions/ or beside the function that they describe.
- **Keep a word that a `proved require` uses out of it,** or a published release won't pass its
  proofs on. That's why bounds.stet is in lemmas/.
- **Keep a lemma out of it if a trusting program needs it** for its own `claim never panics`. That's
  why the lemmas of root and hypotenuse are in lemmas/.
- **Never share code between a recipe or a definition and the code that it checks,** however alike
  they look, since one slip would change both. The same goes for the models in ../tests/.

## After you change a proof
A program that doesn't trust the package proves its lemmas again, with a shorter search and no
proofs/found. So give steps to any proof that leaves a file there, and don't let
`stet prove --prune` remove a step that such a program needs.

After you change, move or prune a proof, run slow/importers.py and slow/publish.sh from the top of
the project. They try both kinds of program. Each takes minutes, so the gate leaves them out.
