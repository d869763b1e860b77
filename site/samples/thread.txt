On Friday, Tomas Lindqvist wrote:
> On Thursday, Priya Raman wrote:
> > The nightly has been red since Tuesday. It only fails on the arm64
> builders,
> > and always while linking, so I doubt that it's anybody's change to
the
> > code. Could someone who knows those machines take a look?
>
> It's the OOM killer. I was logged in to arm-03 when it happened again last night, and caught this:
>
> [4127/4130] Linking CXX shared library lib/libfarm_core.so
> 03:12:44 arm-03 kernel: Out of memory: Killed process 88213 (ld.lld) rss:14.9G
> ninja: build stopped: subcommand failed.
>
> host      ram   link jobs   nights failed
> arm-03    16G          16               3
> x86-07    64G          16               0
>
> 1. Cap the link jobs at four on every builder that has less than 32G of memory. That costs us about six minutes a night.
> 2. Retry any step that the kernel kills, which is to say any that exits with 137. Does anyone object?

