// Prints a result. One that fails makes the script fail when it exits, so end a script with
// `process.exit()`, and give that no code.
export function report(passes, text) {
  if (!passes) process.exitCode = 1;
  console.log(`${passes ? "ok" : "FAILED"}: ${text}`);
}
