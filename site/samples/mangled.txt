On Wednesday, Mei Tanaka wrote:
> On Tuesday, Oskar Novak wrote:
> > On Monday, Ines Duarte wrote:
> > > The compiler cache has been missing on nearly every job since we
> moved
> > > the workers to the new image. I compared two runs of one commit,
> > and the
> > > only thing that differs is the path of the checkout, which now
has
> > > the job's number in it.
> >
> > That would do it. The path goes into the debug info, and so into the
> hash.
> > We could map it away with a compiler flag, though somebody would have
to
> > check that the debugger can still find its sources afterward.
>
> Did anyone try that on the release branch, or only on the main one?
Only on main.
> If it works there, I would rather do that than go back to the old
image,
> which we can't keep patched for much longer.

