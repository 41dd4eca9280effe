// Prints how one check went, and fails the script if it found any faults.
export function report(name, faults) {
  console.log(`${faults.length ? "FAILED" : "ok"}: ${name}`)
  for (const fault of new Set(faults)) console.log(`  ${fault}`)
  if (faults.length) process.exitCode = 1
}
